# Notes

## Open questions
- **Who may use the server?** SPEC.md has no accounts, and a model is a map of a company's weak points. So the server listens only on the loopback address, and everyone who can reach it shares all the models.
- **Can a piece that needs others also break by itself?** The model's author chooses. A `component` can, as a rack does, and a `service` can't. Only components appear in combinations.
- **Is a component that's listed twice in one piece's needs a shared one?** It's more likely a typing slip that would hide a missing replica, so that model is refused.

## Rules that must always hold
1. Every combination that I'm shown stops the service.
2. Repairing any one member of a combination brings the service back.
3. A shared component counts once, however many pieces need it.
4. Combinations come smallest first, and none comes twice.
5. When a search says that it finished a size, I've been sent every combination of that size and below. However it's interrupted, it claims nothing about larger ones.
6. My quick questions and cancels are answered while searches continue.
7. A model that the server said it saved is still there after a crash, and a search never mixes two versions of one.
