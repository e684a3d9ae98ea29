# Reviews
All three bugs below have since been fixed. Of the points for the owner, the first review's 1 is settled as it stands, and its 2 and 5 and the second review's 1 and 4 are fixed. The others stay as they are.

## 2027-01-08, of 327b82a
One bug was found.

### Bug: typing a move's whole name and pressing Enter can link a different move
- **Input.** Load the starter guide. As a coach, open Lunge, which already has Squat as its lead-up. Type `Squat` in "Add an easier move", and press Enter.
- **Right answer.** The links stay as they are. NOTES.md says that when a coach types a move's whole name, "that move is offered first, so Enter links it", and Squat is linked already.
- **What it did.** It saved Jump squat as a lead-up for Lunge, with no question or message. Lunge went from level 2 to 3, and left "Ready to try here" for a member who had ticked Squat.

It also happened in three other ways:
- **Two coaches at once.** One types `Push-up` in Tuck sit's "Add an easier move", and sees Push-up offered first. The other saves that same link. Five seconds later the first presses Enter, and Incline push-up becomes a lead-up too.
- **A repeat.** On Pull-up, `Squat` and Enter, twice, links Squat and then Jump squat.
- **A link that would make a circle.** On Knee push-up, `Push-up` in "Add an easier move" should be refused, but links Incline push-up. On Lunge, `Squat` in "Add a harder move" links Jump squat.

### For the owner to decide
These were seen too, and aren't counted as bugs.
1. **"Start with" can run out with no explanation.** This is the open question in NOTES.md. At a park with only a high bar, a beginner stars Pull-up and presses "I can do it" twice. The card then says only "Tick first: Negative pull-up", which she can't try, and not that she needs other bars. The ticket asks for a move on every such card. With random ticks and parks, 142 of 4,497 had none.
2. **On a phone, Undo covers the bottom bar.** At 360 by 740 pixels, the message after "I can do it" lies over Today, Moves and Parks for 10 seconds. Its Undo is over the Parks link, so a press there takes her tick back.
3. **Anyone who joins can pass for a coach.** A stranger joined as "Head coach" and took the high bar off a park. A member's Today then said "Checked by Head coach". Only coaches are shown the address. NOTES.md allows this.
4. **A park can be listed twice.** Оболонь was added again with a Latin O and other equipment, and the two look the same. README.md allows this.
5. **"Change park" cuts off long names on a phone.** At 360 pixels, "Голосіївський парк імені Максима Рильського, біля озера" and "…, біля метро" look the same until the menu is scrolled sideways.
6. **A reload empties a new move's form once a lead-up is picked.** The typed text is quoted in a notice, but the equipment and lead-ups have to be chosen again.

### What else was tried, and held
- **Suggestions,** on the built server: "Ready to try here" and "Start with" matched a separate model for 300 random sets of ticks and equipment, with the whole starter guide starred.
- **Access:** a visitor's and a member's calls to what isn't theirs, inviting a taken address or a higher role's, and signing in as someone else after a session ends. The log named no ticked move.
- **Repeats and races:** a repeated request, 46 ticks at once, two links that would make a circle, two head coaches demoting each other, two coaches editing one move's setups, and races past the 100 changes and the 500 parks.
- **Failures:** a killed server, lost and late replies, going offline, Undo after a restart, and removing a move while its tick is on the way.
- **Odd input:** emoji, control and invisible characters, markup, names of 60 characters, and bad values in an address.
- **Size:** with 500 parks and 346 moves, all starred, Today's plan took up to 1 second, and was 24 MB before compression.

## 2027-01-08, of 495150a
This review looked where the one above didn't. It found two small bugs, and two more places with the bug above, which is still open.

### Bug: on a phone, the ticket's first case takes a tick back at the fourth press
- **Input.** Load the starter guide. As a member with no ticks, at a park with all the equipment, star Pull-up and open Today at 360 by 740 pixels. Scroll to the end, and tap the middle of the "I can do it" on Pull-up's card. Do that five times, two seconds apart.
- **Right answer.** As in case 1 of TICKET.md, each press ticks the move that's named, and after the fifth the card says that the park has all that it needs.
- **What it did.** The Undo messages piled up, and the third covered the button, with its Undo in the button's place. The page couldn't be scrolled any further. The fourth tap unticked Australian row, and after the fifth she had three ticks.

It's the same at 390 by 844, and with 1.5 or 2.5 seconds between taps, but not with 4. She can see the messages, and can close them or wait. Item 2 above is about the same messages.

### Bug: a search for a move's name, as it's shown, can find nothing
- **Input.** As a coach, add a move called `Side  plank`, with two spaces by mistake. It's shown as "Side plank". As a member, search Moves for `Side plank`.
- **Right answer.** The move is found, since that's the name that she sees, and README.md says that the two count as the same.
- **What it did.** It said "No move matches that." Yet `side` finds it, "Add a harder move" offers it for `Side plank`, and adding `Side plank` is refused as taken.

### The bug above is in a move's form too
In both places the wrong choice shows as a chip before the form is saved.
- **A new move's lead-ups.** `Squat` and Enter, twice, chooses Squat and then Jump squat.
- **Another setup's equipment.** `wall` and Enter, twice, chooses Wall and then Wall bars.

### For the owner to decide
1. **Enter in an empty link field saves a link.** On Lunge, click "Add an easier move" and press Enter, or type a letter, delete it and press Enter. Dead hang, which is highlighted as the first in the list, becomes a lead-up with no question.
2. **On a phone, a favorite's card can jump away as she presses it.** In the first bug's setting, ticking Dead hang lengthens "Ready to try here" above the card. That pushes the next move to start with, and its button, off the screen.
3. **Inviting someone again can lower her role.** A head coach invites Ann as a coach, and later sends a new link, leaving "Their role" at Member. Ann is then invited as a member, and only her row in the table shows it.
4. **A search needs the hyphen.** `pull up` and `pullup` both get "No move matches that."

### What else was tried, and held
- **The map,** in Chromium, for 12 random guides of up to 50 moves, at 360 and 1,200 pixels. Each link had its line, no line passed behind a box, no boxes overlapped, and each move was below its lead-ups. A family of 300 moves opened, and took a tick, in under a second each.
- **Pressing twice:** double clicks and taps up to 0.4 seconds apart, and a held Enter, on "I can do it" and on a star. Also Back during "Unlink" or "Remove", and leaving a screen while its links are still being saved.
- **Forms:** two coaches changing the same text or equipment, or one removing the setup or move that the other is editing. Also reload, Back and Cancel in a move's edit form, and coming back to a new park's.
- **Accounts:** joining with an invited address or an expired code, a disabled invitation's link, a reset for a look-alike address, Back after signing out, a call from another site, and a coach's queries sent along with a member's save.
- **Running it:** ADMIN_EMAIL set to a member's, a demoted or a disabled address, two servers on one folder, and a linked folder. With a data file halved, emptied, damaged or missing, the server refused to start.
- **Search:** each kind of apostrophe, Ukrainian capitals, a soft hyphen, a no-break space, and `% + # &` through a reload.

Backups weren't tried, since `stet deploy docker` needs a tool that wasn't installed.
