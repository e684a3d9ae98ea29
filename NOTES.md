# Notes

## Open questions
There are none.

## Rules that always hold
Who may do what:
- **A visitor** can join and sign in, and sees nothing of the crew's. Anyone with a confirmed email address may join.
- **A member** reads every move and park, adds parks and corrects them, and keeps her own ticks, favorites and choice of park.
- **A coach** is a member who also writes, links and removes moves, removes parks, and invites and disables members.
- **A head coach** is a coach who also gives out roles.

Suggestions. A move has a main setup and up to three others, in order, each with its own equipment. A park has everything for a move when it has all of any one setup, and parts of different setups never add up:
1. A move is suggested to me as new only when I've ticked all its direct lead-ups, and the park has everything for it. Every such move that I haven't ticked is suggested. A new move is saved together with its lead-ups, so this holds from its first moment.
2. If the park lacks something for a favorite of mine, I'm offered the nearest easier move: the one that's fewest links back, out of those that the park has everything for. A move is offered only if I've ticked it or all its direct lead-ups, and otherwise the app looks further back.
3. A setup that I'm told to use is always whole at my park.
4. "Start with" only ever names a move that leads up to that favorite, and that I haven't ticked. It suggests a new move, so rule 1 holds for it too: it never names a move that my park has no whole setup for.

Privacy:

5. Nobody else can see or change my ticks, my favorites or the park that I've chosen, not even a head coach. They needn't be hidden from whoever runs the server. Nobody below a coach is sent another person's email address.

The guide:

6. Only coaches change moves, their setups, or the links between them.
7. No move leads up to itself, however long the way round, and every lead-up is a move in the guide. So removing a move never unlocks a harder one.
8. No move or park is given a name that's blank, or that counts as the same as another move's or park's. Only a new or changed name is checked, so twins that are already saved stay, and work as any others do.
9. No saved setup needs everything that an earlier one needs, the main one included. A move is saved with all its setups, or not at all.

Parks:

10. Every change to a park is recorded with who made it and when, and nobody can rewrite that record while the park is listed. Every member can read all of it.
11. Only a coach removes a park, and nobody adds one once there are 500.
12. Nobody below a coach makes more than 100 recorded changes to parks in a UTC day, over all parks, even ones since removed.

Names:

13. Parks and moves that go by name are in the same order on every screen: a to z, and then the Ukrainian alphabet, ignoring case. They're sorted as they were typed, with any invisible characters.
14. In both link fields, a new move's lead-ups and a setup's equipment, Enter after a whole name never links or chooses anything but that one, unless the coach has moved to another. Any spelling that counts as the same will do, and of saved twins it's the one that's spelled as typed.
15. A search finds every move by its name as it's shown, and by any part of that name as it was saved.

## Other rules that people will notice
- A member may tick any move, even before its lead-ups. Ticking or unticking one never changes another, but a ticked move's screen offers to tick all that leads up to it.
- A move with no lead-ups is ready for anyone, and one with a setup of no equipment suits every park, so its screen lists no parks. One kind of equipment stands in for another only by a setup.
- A move has one tick, one star and the same lead-ups, whatever the setup.
- Each setup but the main one has a note of up to 200 characters. A note is blank, and refused, if a name like it would be. A refusal names the first setup that's wrong, as in "Other setup 2", and the form keeps what was typed.
- A new setup goes last. Equipment that's typed for it but not picked stops the form.
- If two coaches edit a move's setups at once, the later form takes in the earlier save, and what it would then save is checked as a whole.
- Her setup is the first that fits her park. If none fits, it's the one that lacks the fewest items, the earliest in a tie, and only its missing items are named. Today's cards and the map's boxes show its equipment.
- If her setup fits and isn't the main one, Today gives its equipment and its whole note: on a ready move, on a move to start with, on the easier move that's offered first, and on a favorite unless its card says "Tick first".
- A favorite's card that says "Tick first" also names one move to "Start with". It's found by looking back along the lead-ups through unticked moves only, whether or not the park suits those on the way. Of the moves there that she's ready to try at her park, it's the one with the lowest level, and then the first by name. If there's none, the card has no "Start with", and no other kind of card has one.
- A move to start with has its link, its goal and "I can do it", with Undo. "Tick first", "Ready to try here" and other favorites may name it too.
- Only the newest "I can do it" has a message. It stays for 10 seconds, or while the pointer is on it, and its Undo takes back that tick alone.
- From 360 pixels up, that message never covers the bottom bar, and each screen ends with room to scroll every button and link clear of it. A message of over four lines scrolls.
- A move's screen lists every setup with its note, and marks hers if it fits.
- A search finds a move by any one setup's equipment, and its results name each setup's. It ignores spaces, hyphens, accents and every difference that lets two names count as the same, so a hyphen alone finds every move. A longer dash matches a hyphen, but isn't ignored as one is, so "pull–up" finds Pull-up and "dead–hang" finds nothing. The fields that pick a move or equipment don't ignore spaces or hyphens.
- The form for a new move says that every beginner will be offered it, while no lead-up is chosen. If a chosen one is removed meanwhile, it's marked, and the move is refused until the coach takes it off. A lead-up that's typed but not picked stops the form too.
- If easier moves tie for nearest, all are shown. One that she has ticked comes first, then the higher level, and then the order of names.
- Parks are listed by name, and moves by level and then by name.
- A whole name that a coach types is offered first, even if it can't be added, and a click or the arrows can still pick a longer one. Part of a name and Enter picks the first that's offered.
- In the fields of rule 14, Enter with only white space or invisible characters typed picks nothing and sends no form, unless she has moved to an entry. In a form, the list then begins with "Type a name, or pick one".
- If she picks a move that's already linked that way, nothing changes and she's told so. The move itself, or one that would make a circle, is refused. What's already chosen in a form stays chosen, the typed text is cleared, and the form isn't sent.
- A saved twin can't be renamed to another spelling of its name while the other is listed.
- If no easier move will do, she's told so, and which parks have everything for the favorite.
- A move's level is 1 if it has no lead-ups, and otherwise one above its highest lead-up.
- A map draws each move below all that leads up to it, even by way of another family.
- A family's map also shows its direct lead-ups from other families, each with its own family's name above it. That name is whole, on one line, and clear of the tick and the star, from 360 pixels up.
- From 360 pixels up, a map shows each name of up to 30 characters, in words of up to 14 letters, whole and with no word split. Its boxes grow to fit their names, and a map that's then wider than the screen scrolls sideways.
- A box shows only whole pictures of equipment, and a count such as "+2" for any that don't fit.
- Her park stays chosen, on all her devices, until she changes it or it's removed. Having none is like a park with nothing.
- From 360 pixels up, "Change park" and the lists that a coach picks moves from show each name whole, with no sideways scrolling.
- Her park's card and its own screen say "Your park", to her alone, and have "Go to Today" in place of "Train here".
- A move can't be removed while it's a lead-up for another. Once it's removed, it no longer shows in anyone's ticks or favorites. Editing a move keeps them.
- A park counts as checked when someone adds it, corrects its equipment or confirms its list.
- A park's screen shows its last 12 changes, and "Show older" adds 12 at a time, back to the first. A change of name or directions shows the old and new text, unless it was recorded without them.
- Adding, editing, correcting and confirming a park each count toward the day's 100. What's refused doesn't, and what records nothing is neither counted nor refused. Past the limit she's told to try tomorrow or ask a coach, and can still tick, star and choose a park.
- A coach's changes are counted too, so one who is demoted has only what's left of that day's 100.
- People's names needn't be unique. A coach sees each author's email address in a park's history.
- The starter guide can only be loaded into an empty guide.
- Coaches get "Add the starter setups" while any move would gain from it. It gives them to each move whose name counts as the same as a starter move's that has some, whose main setup is still the starter's, and which has no others. So the button comes back if a coach removes all of such a move's other setups. It says how many moves it changed, even if that's none.
- The kinds of equipment are a fixed list, which coaches can't add to.
- The screens are in English. What people type can be in any language.
