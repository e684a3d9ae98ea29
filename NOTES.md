# Notes

## Open questions
There are none.

## Rules that always hold
Who may do what:

1. A visitor can join, with a confirmed email address, and sign in, and sees nothing of the crew's. A member reads every move and park, and adds and corrects parks. Only a coach changes moves, setups or links, removes a park, or invites and disables members. Only a head coach gives out roles.
2. Nobody else can see or change my ticks, my favorites or the park that I've chosen, not even a head coach. They needn't be hidden from whoever runs the server. Nobody below a coach is sent another person's email address.

Suggestions:

3. A park has everything for a move when it has all of any one setup, and parts of different setups never add up. A setup that I'm told to use is always whole at my park.
4. A move is suggested to me as new only when I've ticked all its direct lead-ups, and the park has everything for it. Every such move that I haven't ticked is suggested. A new move is saved together with its lead-ups, so this holds from its first moment.
5. If the park lacks something for a favorite of mine, I'm offered the easier move that's fewest links back, out of those that the park has everything for, and where I've ticked either the move or all its direct lead-ups.
6. "Start with" only ever names a move that rule 4 suggests, and that leads up to that favorite through unticked moves, whether or not the park suits those on the way. Of several, it's the first in the order of rule 10. If there's none, the card says only "Tick first".

The guide and its names:

7. No move leads up to itself, however long the way round, and every lead-up is a move in the guide. So a move can't be removed while it's a lead-up, and removing one never unlocks a harder one.
8. No saved setup needs everything that an earlier one needs, the main one included. A move is saved with all its setups, or not at all.
9. No move is given a name that's blank or that counts as the same as another move's, and likewise for parks. Twins that are already saved stay, and work as any others do, but one can't be respelled while the other is listed.
10. Parks are listed by name, and moves by level and then by name, with the same order of names on every screen. A move's level is 1 if it has no lead-ups, and otherwise one above its highest lead-up.
11. In a field that picks a move or equipment, unless the coach has moved to an entry, Enter after a whole name picks just that one. Any spelling that counts as the same will do, and of saved twins it's the one that's spelled as typed. Part of a name, in which spaces and hyphens count, picks the first that's offered. With nothing visible typed, Enter picks nothing and sends no form.
12. A search finds every move by its name as it's shown, and by any part of its saved name or of one setup's equipment. It ignores spaces, hyphens, accents and all that lets two names count as the same, so a hyphen alone finds every move. A longer dash matches a hyphen, but isn't ignored as one is: "pull–up" finds Pull-up, and "dead–hang" finds nothing.

Parks:

13. Every change to a park is recorded with who made it and when, and nobody can rewrite that record while the park is listed. Every member can read all of it.
14. Nobody adds a park once there are 500. Nobody below a coach makes more than 100 recorded changes to parks in a UTC day, over all parks, even ones since removed.

## Other rules that people will notice
Training:
- A member may tick any move, even before its lead-ups. Ticking or unticking one never changes another, but a ticked move's screen offers to tick all that leads up to it.
- Only the newest "I can do it" has a message. It stays for 10 seconds, or while the pointer is on it, and its Undo takes back that tick alone.
- Her park stays chosen, on all her devices, until she changes it or it's removed. Having none is like a park with nothing. Its card and its screen say "Your park", and have "Go to Today" in place of "Train here".
- If easier moves tie for nearest, one that she has ticked comes first, then the higher level, and then the order of names. If no easier move will do, she's told so, and which parks have everything for the favorite.
- Ready moves' cards and the map's boxes show her setup's equipment. If that setup fits and isn't the main one, Today also gives it, with its whole note, on a move to start with, on the first easier move, and on a favorite unless its card says "Tick first".
- A move's screen marks her setup if it fits, and lists no parks if any setup needs no equipment. A search's results name every setup's equipment.
- A family's map draws each move below all that leads up to it, and also shows direct lead-ups from other families, with their families' names. A box shows only whole pictures of equipment, and a count such as "+2" for the rest.
- These hold on any screen from 360 pixels up:
  - "Change park" and the lists that a coach picks from show each name whole, with no sideways scrolling.
  - A map splits no word in a name of up to 30 characters, in words of up to 14 letters, and keeps a family's name on one line, clear of the tick and the star. Its boxes grow to fit.
  - The Undo message never covers the bottom bar, and every button and link can be scrolled clear of it. A message of over four lines scrolls.

Coaching:
- Picking a move that's already linked that way changes nothing, and she's told so. In a form, picking what's already chosen only clears the text, and the list begins with a remark wherever Enter would add nothing. Text that's typed but not picked stops the form.
- A new move's form warns that every beginner will be offered it, while no lead-up is chosen. If a chosen one is removed meanwhile, it's marked, and the move is refused until she takes it off.
- A refusal names one fault: the name before any setup, and then the first setup that's wrong, as in "Other setup 2". The form keeps what was typed.
- If two coaches edit a move's setups at once, the later form takes in the earlier save, and what it would then save is checked as a whole.
- A removed move no longer shows in anyone's ticks or favorites.
- The starter guide can only be loaded into an empty guide.
- "Add the starter setups" goes to each move that has a starter move's name and main setup, and no other setups. So the button comes back if a coach removes all of such a move's other setups.

Parks:
- A park counts as checked when someone adds it, corrects its equipment or confirms its list.
- A park's screen shows its last 12 changes, and "Show older" adds 12 at a time. A change of name or directions shows the old and new text, unless it was recorded without them. A coach also sees each author's email address.
- Adding, editing, correcting and confirming a park each count toward the day's 100, unless the change is refused or records nothing. A coach's are counted too, in case she's demoted. Past the limit, a member is told to try tomorrow or ask a coach, and can still tick, star and choose a park.
