#!/usr/bin/env python3
"""Checks the page's pixels in high contrast (forced colors), light and then dark."""
import collections, itertools, json, os, statistics, sys

sys.dont_write_bytecode = True
import chromium

# These are WCAG's least contrasts.
FOR_SHAPES, FOR_WORDS = 3.0, 4.5

FLEETS = ["skerry", "norvik", "calder", "tessaly", "meridian"]

# Each key, and what it stands for.
KEYS = {
    ".swatch.estimate": "#catch-plot path.estimate",
    ".swatch.excess": "path.excess",
    ".swatch.tally": "path.tally:not(.replay)",
    ".swatch.replay": "path.replay",
    ".swatch.unseen": "path.unseen",
    ".swatch.due": ".delays .deadline",
}

# These lie behind the data and are meant to be faint, or else they only take up room.
BACKDROPS = ".unknown, .gridline, path.unseen, .tile.after, .table-top"

faults = []


def expect(holds, fault):
    if not holds:
        faults.append(f"{scheme}: {fault}")


def luminance(color):
    r, g, b = (c / 3294.6 if c <= 10 else ((c / 255 + 0.055) / 1.055) ** 2.4 for c in color)
    return 0.2126 * r + 0.7152 * g + 0.0722 * b


def contrast(one, other):
    darker, lighter = sorted([luminance(one), luminance(other)])
    return (lighter + 0.05) / (darker + 0.05)


def select(selector):
    """Gives a script's expression for each element that matches."""
    matches = f"document.querySelectorAll({json.dumps(selector)})"
    count = tab.run(f"{matches}.length")
    assert count > 0, f"nothing matches {selector}"
    return [f"{matches}[{at}]" for at in range(count)]


def box(element, margin=0):
    x, y, width, height = tab.run(f"(it => [it.x, it.y, it.width, it.height])({element}.getBoundingClientRect())")
    return round(x) - margin, round(y) - margin, round(width) + 2 * margin, round(height) + 2 * margin


def paint(element):
    """Counts the colors that an element paints over its ground, and gives that ground's color too."""
    # A chart's shapes are stacked, so the others are taken away. The level is cut out of them.
    shapes = "document.querySelectorAll('.layer path')"
    tab.run(f"for (const it of {shapes}) if (it != {element} && !{element}.matches('path.level')) it.style.opacity = 0")
    area = box(element, margin=2)
    shown = tab.pixels(*area)
    tab.run(f"{element}.style.opacity = 0")
    hidden = tab.pixels(*area)
    tab.run(f"for (const it of [{element}, ...{shapes}]) it.style.opacity = ''")
    ground = statistics.mode(hidden)
    return collections.Counter(it for it, under in zip(shown, hidden) if under == ground != it), ground


def strength(element):
    painted, ground = paint(element)
    return max((contrast(it, ground) for it in painted), default=1.0)


def colors(selector):
    """The few colors that an element paints most, since its edges blend into its ground."""
    return [it for it, _ in paint(select(selector)[0])[0].most_common(3)]


def are_alike(some, others):
    return any(max(abs(a - b) for a, b in zip(*pair)) <= 8 for pair in itertools.product(some, others))


def check_keys():
    swatches = [colors(f".fleet-{fleet} .swatch")[:1] for fleet in FLEETS]
    for fleet, swatch in zip(FLEETS, swatches):
        expect(are_alike(swatch, colors(f".dots.fleet-{fleet}")), f"{fleet}'s swatch isn't like its dots")
        expect(are_alike(swatch, colors(f"path.fleet.fleet-{fleet}")), f"{fleet}'s swatch isn't like its layer")
    expect(not any(are_alike(*pair) for pair in itertools.combinations(swatches, 2)), "two fleets look alike")
    expect(are_alike(colors(".swatch.fleets"), sum(swatches, [])), "the key to the layers isn't like them")

    for key, meaning in KEYS.items():
        expect(are_alike(colors(key), colors(meaning)), f"{key} isn't like {meaning}")

    keys = [set(tab.pixels(*box(key))) - {canvas} for key in select(".season .legend .swatch")]
    expect(len(keys) == 6 and all(keys), "a key under the season's chart is blank")
    expect(all(one != other for one, other in itertools.combinations(keys, 2)), "two keys look alike")


def check_tracks():
    for slider in select("[type=range]"):
        x, y, width, height = box(slider)
        for along in [0.2, 0.5, 0.95]:
            across = tab.pixels(x + round(width * along), y, 1, height)
            expect(any(contrast(it, canvas) >= FOR_SHAPES for it in across), f"{slider} has no track")


def check_bars():
    bars = select(".bar i")
    expect(len(bars) == 10 and all(strength(bar) >= FOR_SHAPES for bar in bars), "a bar doesn't show")

    # The pointer is over a bar that has just been chosen.
    [chosen] = select(".bar[aria-pressed=true]")
    x, y, _, _ = box(chosen)
    for pointer in [(x + 20, y + 10), (0, 0)]:
        tab.call("Input.dispatchMouseEvent", type="mouseMoved", x=pointer[0], y=pointer[1])
        tab.run("Promise.all(document.getAnimations().map(it => it.finished))")
        ground = statistics.mode(tab.pixels(*box(chosen)))
        expect(contrast(ground, canvas) >= FOR_SHAPES, "the chosen bar doesn't stand out")
        figures = select(".bar[aria-pressed=true] :is(.name, .remaining, .hurried)")
        expect([tab.run(f"{it}.textContent") for it in figures] == ["7 days", "15,902 t", "53%"], "its figures are wrong")
        expect(all(strength(it) >= FOR_WORDS for it in figures), "the chosen bar's figures are hard to read")


def check_everything():
    """Tries one of each kind of thing on the page, so that it covers any that's added later."""
    kinds = tab.run(f"""
        window.kinds = new Map()
        for (const it of document.querySelectorAll('main *:not(.sr-only, {BACKDROPS})')) {{
            const hasWords = [...it.childNodes].some(node => node.data?.trim())
            const isIcon = it.closest('svg:not(.layer)'), isEmpty = it.getAttribute('d') === ''
            const isOff = it.matches(':disabled, [aria-disabled=true]')
            if (it.children.length && !hasWords || isIcon || isEmpty || isOff) continue
            if (!it.checkVisibility({{ visibilityProperty: true }}) || it.matches('td:empty')) continue
            let name = ''
            for (let up = it; up.localName != 'main'; up = up.parentElement)
                name = [up.localName, ...up.classList].join('.') + (up.ariaPressed == 'true' ? ':on ' : ' ') + name
            if (!kinds.has(name)) kinds.set(name, [it, hasWords])
        }}
        [...kinds].map(([name, [, hasWords]]) => [name, hasWords])""")
    assert len(kinds) > 100
    for name, has_words in kinds:
        found = strength(f"kinds.get({json.dumps(name)})[0]")
        expect(found >= (FOR_WORDS if has_words else FOR_SHAPES), f"{name}has a contrast of {found:.1f}")


with chromium.open_tab(os.environ["SITE"]) as tab:
    for scheme in ["light", "dark"]:
        tab.visit("?rival=14", scheme, forced=True)
        [canvas] = tab.pixels(0, 0, 1, 1)
        check_keys()
        check_tracks()
        check_bars()

        # This has a fleet's own deadline, an exemption and a ticked box as well.
        tab.visit("?rival=14&meridian=30&skerry=exempt&corrections=yes", scheme, forced=True)
        check_everything()

sys.exit("\n".join(dict.fromkeys(faults)) or None)
