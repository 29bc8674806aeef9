// Says which figures may still change, so that nobody quotes them as final.
