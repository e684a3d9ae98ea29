# Notes

## Open questions
1. **Should the order of names ignore invisible characters and the kind of apostrophe too?** It goes by the characters as typed, so a name with a soft hyphen in it can be listed out of place.

## Rules that always hold
Who may do what:
- **A visitor** can join and sign in, and sees nothing of the crew's. Anyone with a confirmed email address may join.
- **A member** reads every move and park, adds parks and corrects them, and keeps her own ticks, favorites and choice of park.
- **A coach** is a member who also writes, links and removes moves, removes parks, and invites and disables members.
- **A head coach** is a coach who also gives out roles.

Suggestions:
1. A move is suggested to me as new only when I've ticked all its direct lead-ups, and the park has everything that it needs. Every such move that I haven't ticked is suggested. A new move is saved together with its lead-ups, so this holds from its first moment.
2. If the park lacks something for a favorite of mine, I'm offered the nearest easier move: the one that's fewest links back, out of those that the park has everything for. A move is offered only if I've ticked it or all its direct lead-ups, and otherwise the app looks further back.

Privacy:

3. Nobody else can see or change my ticks, my favorites or the park that I've chosen, not even a head coach. They needn't be hidden from whoever runs the server. Nobody below a coach is sent another person's email address.

The guide:

4. Only coaches change moves, or the links between them.
5. No move leads up to itself, however long the way round, and every lead-up is a move in the guide. So removing a move never unlocks a harder one.
6. No move or park is given a name that's blank, or that counts as the same as another move's or park's. Only a new or changed name is checked, so twins that are already saved stay, and work as any others do.

Parks:

7. Every change to a park is recorded with who made it and when, and nobody can rewrite that record while the park is listed. Every member can read all of it.
8. Only a coach removes a park, and nobody adds one once there are 500.
9. Nobody below a coach makes more than 100 recorded changes to parks in a UTC day, over all parks, even ones since removed.

Names:

10. Parks and moves that go by name are in the same order on every screen: a to z, and then the Ukrainian alphabet, ignoring case.

## Other rules that people will notice
- A member may tick any move, even before its lead-ups. Ticking or unticking one never changes another, but a ticked move's screen offers to tick all that leads up to it.
- A move with no lead-ups is ready for anyone, and one that needs no equipment suits every park. One kind of equipment never stands in for another.
- The form for a new move says that every beginner will be offered it, while no lead-up is chosen. If a chosen one is removed meanwhile, it's marked, and the move is refused until the coach takes it off. A lead-up that's typed but not picked stops the form too.
- If easier moves tie for nearest, all are shown. One that she has ticked comes first, then the higher level, and then the order of names.
- Parks are listed by name, and moves by level and then by name.
- When a coach types a move's whole name to link it, or one that counts as the same, that move is offered first, so Enter links it.
- A saved twin can't be renamed to another spelling of its name while the other is listed.
- If no easier move will do, she's told so, and which parks have everything for the favorite.
- A move's level is 1 if it has no lead-ups, and otherwise one above its highest lead-up.
- A map draws each move below all that leads up to it, even by way of another family.
- A family's map also shows its direct lead-ups from other families, each with its own family's name above it. That name is whole, on one line, and clear of the tick and the star, from 360 pixels up.
- From 360 pixels up, a map shows each name of up to 30 characters, in words of up to 14 letters, whole and with no word split. Its boxes grow to fit their names, and a map that's then wider than the screen scrolls sideways.
- A box shows only whole pictures of equipment, and a count such as "+2" for any that don't fit.
- Her park stays chosen, on all her devices, until she changes it or it's removed. With none, only moves that need no equipment are marked as ready.
- Her park's card and its own screen say "Your park", to her alone, and have "Go to Today" in place of "Train here".
- A move can't be removed while it's a lead-up for another. Once it's removed, it no longer shows in anyone's ticks or favorites. Editing a move keeps them.
- A park counts as checked when someone adds it, corrects its equipment or confirms its list.
- A park's screen shows its last 12 changes, and "Show older" adds 12 at a time, back to the first. A change of name or directions shows the old and new text, unless it was recorded without them.
- Adding, editing, correcting and confirming a park each count toward the day's 100. What's refused doesn't, and what records nothing is neither counted nor refused. Past the limit she's told to try tomorrow or ask a coach, and can still tick, star and choose a park.
- A coach's changes are counted too, so one who is demoted has only what's left of that day's 100.
- People's names needn't be unique. A coach sees each author's email address in a park's history.
- The starter guide can only be loaded into an empty guide.
- The kinds of equipment are a fixed list, which coaches can't add to.
- The screens are in English. What people type can be in any language.
