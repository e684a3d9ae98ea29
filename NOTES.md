# Notes

## Open questions
- **May anyone join?** For now, yes, with a confirmed email address. A stranger could then spoil a park's list, though under their own name, and a coach can disable them. To go by invitation only, change share/joining.stet.
- **Should the easier move be offered if she isn't ready for it?** We say no, since that would suggest a new move whose lead-ups she hasn't ticked. The app looks further back instead.
- **Do coaches need to add kinds of equipment?** For now there's a fixed list, in share/equipment.stet, so that a move and a park always call a thing by the same name.
- **Should the screens be in Ukrainian?** They're in English, as the brief is. What people type can be in any language.

## Rules that always hold
Who may do what:
- **A visitor** can join and sign in, and sees nothing of the crew's.
- **A member** reads every move and park, adds parks and corrects them, and keeps her own ticks, favorites and choice of park.
- **A coach** is a member who also writes, links and removes moves, removes parks, and invites and disables members.
- **A head coach** is a coach who also gives out roles.

Suggestions:
1. A move is suggested to me as new only when I've ticked all its direct lead-ups, and the park has everything that it needs. Every such move that I haven't ticked is suggested.
2. If the park lacks something for a favorite of mine, I'm offered the nearest easier move: the one that's fewest links back, out of those that the park has everything for and that I've ticked or am ready to try.

Privacy:

3. Nobody else can see or change my ticks, my favorites or the park that I've chosen, not even a head coach.

The guide:

4. Only coaches change moves, or the links between them.
5. No move leads up to itself, however long the way round, and every lead-up is a move in the guide. So removing a move never unlocks a harder one.
6. No two moves have the same name, and nor do two parks.

Parks:

7. Every change to a park is recorded with who made it and when, and nobody can rewrite that record while the park is listed.
8. Only a coach removes a park.
