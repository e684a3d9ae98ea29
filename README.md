# The Next Easier Move

A calisthenics crew's exercise guide. Coaches describe moves, give each up to three other setups for when its usual bars are missing, and link easier moves to harder ones, and members keep each park's list of equipment correct. A member ticks what she can do on a map of the moves, and chooses a park. She then sees what she's ready to try there, and the nearest easier move for any favorite that the park lacks the bars for. If a favorite's lead-ups come first, she's told which move to start with. NOTES.md has the rules.

Two names of parks or moves count as the same if they differ only in case, in which of ' ’ ‘ ʼ and \` they use, in the kind or length of a run of white space, or in invisible characters such as a soft hyphen. A name with nothing else in it is blank. Latin and Cyrillic letters stay different even where they look alike, so Оболонь can be listed a second time with a Latin O.

The names of parks and moves go from a to z, and then by the Ukrainian alphabet, ignoring case. Other characters have a fixed order, but not an alphabetical one: they go by their Unicode numbers, and come before any Ukrainian letter. So é comes after z, ы before а, and "Park 10" before "Park 2", and a space or an apostrophe counts as a character.

## Starting it
It's written in Stet. Its tests and `stet run --watch` need Node 22.15 or later.

    ADMIN_EMAIL=you@example.com ADMIN_PASSWORD=a-long-password stet run --watch

Open http://127.0.0.1:8081 and sign in with those, as the head coach. Under Moves, load the starter guide or write your own, and then add a park. Mail, such as a code to join, is printed in the terminal. The server also starts with no settings, but then has no coach.

A coach ought to check the starter guide before the crew trains by it, since its goals, links and setups' notes were written by the programmer. If yours was loaded before moves had setups, press "Add the starter setups" under Moves.

To check a change, run `stet prove --thorough` and `stet test --thorough --scripts`.

## What's proved
The proofs cover what the server replies and saves, and what the page offers first for a whole name. What the page shows, and which move or park it sends when someone presses or types, is only tested. The proofs say nothing of a call that panics or never ends, and they take on trust Stet's store, sign-in and Unicode rules, and that a refused call saves nothing.
- **New moves.** A move is ready to try when she hasn't ticked it, has ticked all its direct lead-ups, and her park has all of one of its setups. "Ready to try here" has exactly those moves. The map has every move, and it and a move's screen mark the same ones as ready. Each park's count is how many would be ready there. "Not at this park" has exactly the moves for which she lacks only the equipment. A new move is saved with exactly the lead-ups and setups that were sent, or not at all.
- **Her setup.** Hers is the first setup that fits her park, or else the first that lacks the fewest items, and just that one's missing items are named. She gets its note exactly when it fits and isn't the main one. For the moves under "Not at this park", that much is only tested. Her park has all the equipment that Today gives for a ready move, a move to start with, an easier move that's offered, and a favorite that isn't said to lack any.
- **Saving setups.** Adding or editing a move is refused if it has over three other setups, a note that's blank or over 200 characters, or a setup that needs everything that an earlier one needs. Which notes are blank is only tested. "Add the starter setups" changes nothing but the other setups of moves that had none, says truly how many moves it changed, and is offered to a coach just while it would change one. Which moves it picks, and what it gives them, is only tested.
- **A move's screen.** It's sent just the move's setups with their notes, its direct lead-ups, the moves that follow it, and the parks that have all of one of its setups. The easier moves that it offers to tick at once are exactly the unticked ones that lead up to it.
- **Favorites.** Today lists just the moves that she has starred and that are still in the guide. If her park has no whole setup for one, she's offered all the nearest easier moves that she can do there. Those are moves that lead up to it and have a whole setup at her park, where she has ticked either the move or all its lead-ups. She's offered nothing only if there's no such move, however far back. How a tie is ordered is only tested.
- **Where to start.** A favorite gets "Tick first" exactly when her park has a whole setup for it, but she has ticked neither it nor all its direct lead-ups. That names just the unticked ones. Only such a favorite gets "Start with", which is the first move under "Ready to try here" that leads up to it through unticked moves only. If that list has no such move, there's no "Start with". That the list goes by level and then by name is only tested.
- **Changes.** Ticking, starring, choosing a park, linking and unlinking do what was asked, and change nothing else. So do adding, editing and removing a move or a park, and correcting or confirming a park's equipment. It's also proved exactly when each is refused. What the starter guide saves is only tested.
- **Links.** No change makes a circle, or leaves a lead-up that isn't in the guide. The server also checks this at each change, and on the rows that a new release starts with. That check is proved to accept exactly the guides that have neither fault. The server says truly whether a link that a coach asks for was there already.
- **A whole name.** If what a coach types counts as the same as a listed move's or equipment's name, that one comes first among those on offer, whatever is linked or chosen already. Of twins it's the one that's spelled as typed, if either is, ignoring case and outer spaces. Which names count as the same, that each field draws this list, and what Enter then does, are only tested.
- **Private ticks.** No mutation changes another member's ticks, favorites or choice of park. Exports can read those through just one function, which gives only the caller's own. The six queries and four mutations that call it give the same replies and refusals whatever anyone else has ticked, starred or chosen, and the compiler refuses any other caller until it's listed in src/main.stet. Only the exports in src/today.stet and src/moves.stet may call those queries, and the compiler refuses any there that saves something, or uses the network or a file. An edit to the lists in src/main.stet, or to the claims in src/routes.stet, needs a reader. None of this covers how long a reply takes.
- **Coaches.** No mutation lets anyone below a coach change a move, a setup or a link, or remove a park. Who can make someone a coach is only tested.
- **Parks.** Each change to a park adds one report, which names that change with its author's account and its time, and stays as it is until the park is removed. For a change of name or directions, it has the old and new text. A history says truly whether there are older changes, and leaves out none once there aren't. The name that's shown for an account is whatever its owner typed. No change adds a park once there are 500. Each report that's added counts toward its author's UTC day, no count ever goes down, and nobody below a coach takes hers past 100.
- **Names.** Adding or renaming a move or a park is refused if the name is blank, or another has one that counts as the same. An unchanged name is never refused. Which names are blank or count as the same is only tested. Two names tie in the order of names only if they count as the same. That this order follows the alphabet, and that every list uses it, is only tested.

## What's checked at run time
On every change, without a proof, the store checks that no move or park is given a name that's taken, and that only a coach sets someone else's name. It also checks that no saved setup needs everything that an earlier one needs, which covers the starter setups too.

## What's only tested
That a reply reaches her screen, and everything that the page draws, including the map, the search, the Undo message and what it covers, the marks on her park and her setup, and which setup a favorite's card shows. So are the equipment and last check that the Parks screens are sent, the parks that Today names for a move, how a form takes in another coach's edit, the order, length and authors of a park's list of changes, that only coaches are sent email addresses, a move's exact level, accounts, the wording of refusals, people acting at once, lost replies and crashes, and that ticks stay out of the server's log. One test compares whole plans with a plain model, and another does that for the running server through a long series of drawn calls. A third checks that outsiders get the same replies with a member's ticks and without them. src/old_data.tests and src/starter_setups.tests open data that earlier releases saved, and test/boast.sh checks that the compiler refuses exports that would publish her ticks.

Ticks aren't encrypted, so whoever can read the server's disk can read them. Its log says when each account ticked, starred or chose something, but not what.

## Reading the code
- src/state.stet has the data and its rules, src/access.stet says who may do what, src/advice.stet decides what to suggest, src/today.stet makes her plan and picks where she starts on a favorite, src/setups.stet finds the setup that fits, and src/name_order.stet puts names in order. src/routes.stet lists the files that the page calls.
- Each claim is at the top of its function. src/facts.stet and src/chains.stet define the words that they use, and src/proofs/ has the lemmas. src/own_row.stet keeps ticks private, and src/privacy.stet proves it.
- site/src/app.stet lists the screens. site/src/typed_name.stet says what a typed name picks, and site/src/search.stet what a search finds. share/ has the lists of equipment and of families.
- Most .tests files in src/ open the real page. For screenshots, `seasoned_member()` sets up a crew in `stet eval src/main.stet`.

The page uses Stet's look, icons, avatars, tabs, menus, combobox, MultiSelect, dialog, toasts, relative times and data table. It leaves out four parts that might have fitted:
- sortable, since a move has at most three other setups, which stay in the order that they were added.
- tree_view, since a move can have several lead-ups, which a tree can't show.
- zoomable, since the map is full of boxes to tick, and keeps a readable size on a phone, where a wide one scrolls sideways.
- MultiSelect, anywhere but for a new move's lead-ups and the equipment of other setups, since each later link is saved or refused by itself, and a park's or a main setup's equipment is picked by its big picture.

## Putting it online
Stet's pages are experimental, and `stet doc KNOWN.pages` lists their known bugs.

For a hosting service, run `stet release --verify --target x86_64-linux-gnu` and then `stet deploy docker`, which adds a Dockerfile and out/backup. Ship everything in out/, and give it these settings. `stet doc DEPLOY BACKUPS` has the rest.
- HOST=0.0.0.0 serves other machines, and PORT is 8080 by default. HOSTS lists the names that people call it by, separated by commas, such as notes.example.com or a router's nas.lan or nas.fritz.box. The server refuses any other, apart from an address or a local name such as localhost.
- STET_BEHIND_PROXY=https says that a proxy in front of it handles TLS. With no proxy, as on a local network, set it to `none`. Passwords and cookies then travel unencrypted.
- DATA is the folder that it saves in, which has to be on a disk that lasts. After the first start, set DATA_THERE=1, so that it won't start empty if that disk is missing. Back it up with `out/backup --from FOLDER --to NEW_FOLDER`, and never with cp.
- ADMIN_EMAIL and ADMIN_PASSWORD add a head coach. Use an address that's yours, since its mail can reset the password. If no head coach can sign in, a new address adds another. Head coaches can demote or disable each other. A disabled head coach's invitations stay, with their roles, until they're withdrawn, so look for them under People.
- SMTP is the mail relay's HOST:PORT, and SMTP_LOGIN is user:password@HOST if it needs a login. MAIL_FROM is the sender's address, and SITE_URL is where a mail's links lead.
