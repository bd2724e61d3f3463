# Notes

## Open questions
- **Does the last panel have a window?** The spec gives each panel one, and also shows a glass through the tiniest. The glass has to be drawn on something, so one more panel, with no window, closes the card.
- **May the sheets be printed on both sides?** Every other panel of a shut concertina faces away, so its back is what shows through the windows. We assume so, and print the blue there.
- **How many is "a few guests"?** A card has six or eight bergs. Nobody is turned away: more than eight guests are shared out over several cards.

## Rules that must always hold
1. When I shut the card, each window lies inside the one before, and I see one blue berg with the whole glass in the middle.
2. When I shut the card, one needle goes straight through all the thread holes.
3. Every berg that I cut out stands by itself.
4. No cut or crease crosses a name.
5. Every guest gets one place card, and every berg is a place card.
6. I can tell a cut from a fold, even on a black and white print.
7. The same names and seed give me the same card again, and another seed gives me other ice.
