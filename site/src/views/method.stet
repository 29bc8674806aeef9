// Says how the figures are worked out, and what they take for granted.

pub view Method() {
  <footer class="method">
    <section>
      <h3>"Two dates"</h3>
      <p>
        "The date fished says how much of a season to add up. The date known says which reports "
        "officials had, and nothing on this page uses one that came later. A correction replaces "
        "its earlier figure. The fleets and their landings are all invented."
      </p>
    </section>
    <section>
      <h3>"The estimate"</h3>
      <p>
        "Each fleet's delays are learned from this season and the two before it, allowing for slow "
        "reports that can't have arrived yet. What's missing for a day is the fleet's recent pace, "
        "times the share of reports that take longer. It doesn't foresee corrections. Early in the "
        "first season it has few reports to learn from, and can be well off. It then leans on an "
        "even share of the quota for each fleet, and has nothing for one that hasn't been heard from."
      </p>
    </section>
    <section>
      <h3>"The replay"</h3>
      <p>
        "The fishery closes at the end of the day on which the tally reaches the quota, and doesn't "
        "reopen. A replay assumes that every fleet meets its deadline, and that boats fish as they "
        "did until the closure. Unless deadlines cover corrections, a fleet sends the same first "
        "figure, and corrections keep their dates. An exempt fleet reports as it really did, and "
        "stops when the others do."
      </p>
    </section>
    <section>
      <h3>"Covering corrections"</h3>
      <p>
        "If deadlines cover corrections, the tally has a landing's corrected weight from its "
        "deadline on. That's the newest figure received by the date known. Some corrections go "
        "down, so longer deadlines or an exemption can now and then reach the quota sooner. The "
        "replay then closes on that day, so that tightening a deadline never delays a closure."
      </p>
    </section>
  </footer>
}
