# Notes

## Open questions about the spec
- **Does waiting before the deadline extend grace?** The spec says "time spent waiting on others", with no start, so all of it counts. Two teams could bank grace by queueing behind each other early. That delays their final verdicts, but can't change what they registered.
- **What if the server is down at the deadline?** The deadline stands, since nothing could show that a later list was ready in time. Only grace is made up for.
- **May a piece be sent before it's registered, while there's still time?** The spec only forbids that after the deadline. Here it's always refused, because a piece on no list can't count for anything.

## Rules that must always hold
1. A list counts only if it was registered before the deadline, and it never changes afterward.
2. Only bytes that match a piece on one of my team's timely lists are accepted for my team.
3. Time that I spend queued by the server never uses up my grace.
4. My official entry is always the latest timely one that was completed.
5. A list or a piece that the server has confirmed is never lost.
6. Once a verdict is called final, it never changes.
7. Turns go in the order that teams asked, and no more teams send at once than there's room for.
