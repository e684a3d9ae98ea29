# The Next Easier Move

A calisthenics crew's exercise guide. Coaches describe moves and link easier ones to harder ones, and members keep each park's list of equipment correct. A member ticks what she can do on a map of the moves, and chooses a park. She then sees what she's ready to try there, and the nearest easier move for any favorite that the park lacks the bars for. NOTES.md has the rules.

The names of parks and moves go from a to z, and then by the Ukrainian alphabet, ignoring case. Other characters have a fixed order, but not an alphabetical one: they go by their Unicode numbers, and come before any Ukrainian letter. So é comes after z, ы before а, and "Park 10" before "Park 2", and a space or an apostrophe counts as a character.

## Starting it
It's written in Stet. Its tests and `stet run --watch` need Node 22.15 or later.

    ADMIN_EMAIL=you@example.com ADMIN_PASSWORD=a-long-password stet run --watch

Open http://127.0.0.1:8081 and sign in with those, as the head coach. Under Moves, load the starter guide or write your own, and then add a park. Mail, such as a code to join, is printed in the terminal. The server also starts with no settings, but then has no coach.

A coach ought to check the starter guide before the crew trains by it, since its goals and links were written by the programmer.

To check a change, run `stet prove --thorough` and `stet test --thorough --scripts`.

## What's proved
These are about calls that return, and take Stet's store and sign-in on trust.
- **New moves.** The plan that's made from a member's ticks suggests exactly the unticked moves whose direct lead-ups she has all ticked, and whose equipment is all at her park.
- **Easier moves.** What's offered in a favorite's place can be done at her park, and she has ticked either it or all its lead-ups. The search gives only moves that lead up to the favorite, and finds the nearest such move if there is one. That Today runs this search for the right favorites, and how it orders a tie, is only tested.
- **Private ticks.** No mutation changes another member's ticks, favorites or choice of park. One function alone can look inside them, and it gives only the caller's own. The six queries that use it answer the same whatever anyone else has ticked, starred or chosen.
- **Coaches.** No mutation lets anyone below a coach change a move or a link, or remove a park.
- **Parks.** Each change to a park adds a report with its true author and time, which stays as it is until the park is removed. That the report names the right change is only tested.

The server checks on every change, without a proof, that links make no circle, that every lead-up exists, and that names are unique.

## What's only tested
That her plan reaches her screen, and everything that the page draws, including the map, the mark on her park and each park's count of new moves. So are the order of names, accounts, the wording of refusals, screens that are out of date, people acting at once, lost replies and crashes. One test compares whole plans with a plain model, and another checks that outsiders get the same replies with a member's ticks and without them.

Ticks aren't encrypted, so whoever can read the server's disk can read them.

## Reading the code
- src/state.stet has the data and its rules, src/access.stet says who may do what, src/advice.stet decides what to suggest, and src/name_order.stet puts names in order. src/routes.stet lists the files that the page calls.
- site/src/app.stet lists the screens. share/ has the lists of equipment and of families.
- Most .tests files in src/ open the real page. For screenshots, `seasoned_member()` sets up a crew in `stet eval src/main.stet`.

The page uses Stet's look, icons, avatars, tabs, menus, combobox, dialog, toasts, relative times and data table. It leaves out three parts that might have fitted:
- tree_view, since a move can have several lead-ups, which a tree can't show.
- zoomable, since the map is full of boxes to tick, and stretches to fit a phone at a readable size.
- MultiSelect, since each link is saved or refused by itself, and equipment is picked by its picture.

## Putting it online
Stet's pages are experimental, and `stet doc KNOWN.pages` lists their known bugs.

For a hosting service, run `stet release --verify --target x86_64-linux-gnu` and then `stet deploy docker`, which adds a Dockerfile and out/backup. Ship everything in out/, and give it these settings. `stet doc DEPLOY BACKUPS` has the rest.
- HOST=0.0.0.0 serves other machines, and PORT is 8080 by default. HOSTS lists the names that people call it by, separated by commas, such as notes.example.com or a router's nas.lan or nas.fritz.box. The server refuses any other, apart from an address or a local name such as localhost.
- STET_BEHIND_PROXY=https says that a proxy in front of it handles TLS. With no proxy, as on a local network, set it to `none`. Passwords and cookies then travel unencrypted.
- DATA is the folder that it saves in, which has to be on a disk that lasts. After the first start, set DATA_THERE=1, so that it won't start empty if that disk is missing. Back it up with `out/backup --from FOLDER --to NEW_FOLDER`, and never with cp.
- ADMIN_EMAIL and ADMIN_PASSWORD add a head coach. Use an address that's yours, since its mail can reset the password. If no head coach can sign in, a new address adds another. Head coaches can demote or disable each other.
- SMTP is the mail relay's HOST:PORT, and SMTP_LOGIN is user:password@HOST if it needs a login. MAIL_FROM is the sender's address, and SITE_URL is where a mail's links lead.
