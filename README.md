# The Next Easier Move

This is a web app for a calisthenics crew that trains in outdoor parks. It tells each member what she's ready to try on the bars at today's park, and which easier move to do when that park lacks the equipment for a favorite.

Coaches write the guide. They describe each move, and link it to its *lead-ups*, the easier moves that come just before it. They also give its *setups*, the sets of equipment that it can be done on: a main one, and up to three others. Members keep each park's list of equipment correct, tick the moves that they can do, and star their favorites. Nobody else sees a member's ticks.

## Starting it
The app is written in Stet. Its tests and `stet run --watch` need Node 22.15 or later. Run this in the project's folder:

    ADMIN_EMAIL=you@example.com ADMIN_PASSWORD=a-long-password stet run --watch

Those settings add a head coach. The server also starts without them, but then has no coach. Others can join from the first screen, and mail, such as a code to join, is printed in the terminal.

### From an empty server to a plan
1. Open http://127.0.0.1:8081 and sign in with that address and password.
2. Go to Moves, and press "Load the starter guide". It has 46 moves.
3. Go to Parks, and press "Add a park". Name it Obolon, tick "High bar" and "Low bar", and press "Add the park". Then press "Train here".
4. Go to Moves. On the map of the Pull family, tick Dead hang, Incline row and Australian row, and star Ring row.
5. Go to Today.

Today now has three lists:
- **Ready to try here** has Glute bridge, Incline push-up, Knee push-up, Plank, Squat and Scapular pull. The first five have no lead-ups, and Scapular pull follows Dead hang.
- **Your favorites** has Ring row. Its card says "No rings here" and "Do this instead, 1 step easier", and names Australian row.
- **Not at this park** has Support hold and Ring row, for which you lack only the equipment.

Press "I can do it" on Scapular pull, and Negative pull-up takes its place.

## What is proved
A proof holds for every input. These cover what the server replies and saves, and one rule of the page. They say nothing of a call that panics or never ends. They take on trust Stet's store, sign-in and Unicode rules, and that a refused call saves nothing.

- **New moves.** A move is ready to try exactly when she hasn't ticked it, has ticked all its direct lead-ups, and her park has all of one of its setups. "Ready to try here", the map, a move's screen and each park's count all follow that rule, and the map has every move. "Not at this park" has exactly the moves for which she lacks only the equipment.
- **Her setup.** Everywhere but under "Not at this park", hers is the first setup that fits her park, or else the first that lacks the fewest items, and just that one's missing items are named. Today is sent its note exactly when it fits and isn't the main one. Her park has all the equipment of whatever she's told to do there.
- **Favorites.** Today lists just her starred moves that are still in the guide. If her park has no whole setup for one, she's offered all the nearest easier moves that have one there, and where she has ticked either the move or all its lead-ups. She's offered nothing only if there's no such move, however far back.
- **Where to start.** A favorite gets "Tick first", with just its unticked lead-ups, exactly when her park has a whole setup for it but she has ticked neither it nor all of those. Only then does it get "Start with", which is the first ready move that leads up to it through unticked moves, if there is one.
- **A move's screen.** It's sent just the move's setups with their notes, its direct lead-ups, the moves that follow it, the unticked moves that lead up to it, and the parks that have all of one of its setups.
- **Changes.** Ticking, starring, choosing a park, linking and unlinking do what was asked and nothing else, and it's proved exactly when each is refused. The same goes for adding, editing and removing a move or a park, and for correcting or confirming a park's equipment.
- **Links.** No change makes a circle, or leaves a lead-up that isn't in the guide. A coach is told truly whether her link was there already.
- **Saving setups.** Adding or editing a move is refused if it has over three other setups, a note that's blank or over 200 characters, or a setup that needs everything that an earlier one needs. "Add the starter setups" changes only the other setups of moves that had none, counts them truly, and is offered to a coach just while it would change one.
- **Names.** A new or changed name of a move or a park is refused if it's blank, or counts as the same as another's. An unchanged name is never refused. Two names tie in the order of names only if they count as the same.
- **Picking by name.** An entry whose whole name a coach types comes first among those on offer, whatever is linked or chosen already. Of two that count as the same, it's the one that's spelled as typed, if either is, ignoring case and outer spaces.
- **Parks.** Each change to a park adds one report of what changed, who did it and when, which stays as it is until the park is removed. A history says truly whether there are older changes, and leaves out none once there aren't. No park is added once there are 500, and nobody below a coach makes over 100 reports in a UTC day.
- **Roles.** No mutation lets anyone below a coach change a move, a setup or a link, or remove a park.
- **Private ticks.** No mutation changes another member's ticks, favorites or choice of park. The six queries and four mutations that read those give the same replies and refusals whatever anyone else has ticked, starred or chosen. The compiler refuses any other reader until it's listed in src/main.stet, and stops those queries' callers from saving anything, or using the network or a file.

## What is checked on every change
The store tests these rules as it runs, and saves nothing if one is broken.
- No move or park is given a name that's taken, and only a coach sets someone else's name.
- No saved setup needs everything that an earlier one needs, which covers the starter setups too.
- The guide has no circle and no missing lead-up. This is also tested on the rows that a new release starts with.

## What is only tested
- **The page.** Tests check that a reply reaches her screen, all that's drawn from it, and which move or park is sent when someone presses or types. That includes the map, the search, the Undo message, the fit on a phone, and how a form takes in another coach's edit.
- **Her setup.** Tests check which setup is hers under "Not at this park", and which one a favorite's card shows.
- **Order and levels.** Tests check a move's exact level, that names follow the alphabet, that every list is in its order, and how a tie between easier moves is ordered.
- **Names.** Tests check which names and notes are blank, which names count as the same, and the wording of refusals.
- **Picking by name.** Tests check that each field draws the list on offer, and what Enter then does.
- **The starter guide.** Tests check what it saves, which moves "Add the starter setups" picks, and what it gives them.
- **Parks.** Tests check the equipment and last check that the Parks screens are sent, the parks that Today names for a move, and the order, length and authors of a history.
- **Roles and privacy.** Tests check accounts, who can make someone a coach, that only coaches are sent email addresses, and that ticks stay out of the server's log.
- **Mishaps.** Tests check people acting at once, lost replies, crashes, and data that earlier releases saved.

To check a change, run `stet prove --thorough` and `stet test --thorough --scripts`.

## Limits
- The programmer wrote the starter guide's goals, links and notes, so a coach ought to check them before the crew trains by it. If yours was loaded before moves had setups, press "Add the starter setups" under Moves.
- Ticks aren't encrypted, so whoever can read the server's disk can read them. Its log says when each account ticked, starred or chose something, but not what. No proof covers how long a reply takes.
- An edit to the lists in src/main.stet, or to the claims in src/routes.stet, could let ticks out, so it needs a reader.
- An account's name is whatever its owner typed, so a member can call herself "Head coach".
- Two names of parks or moves count as the same if they differ only in case, in which of ' ’ ‘ ʼ and \` they use, in the kind or length of a run of white space, or in invisible characters such as a soft hyphen. A name with nothing else in it is blank. Latin and Cyrillic letters stay different even where they look alike, so Оболонь can be listed a second time with a Latin O.
- Names go from a to z, and then by the Ukrainian alphabet, ignoring case. Other characters, even a space or an apostrophe, go by their Unicode numbers, and come before any Ukrainian letter. So é comes after z, ы before а, and "Park 10" before "Park 2".
- The screens are in English, though what people type can be in any language. Coaches can't add to the kinds of equipment.

## Reading the code
NOTES.md has the rules that must always hold, and the smaller ones that people will notice.
- src/state.stet has the data and its rules, src/access.stet says who may do what, and src/routes.stet lists the files that the page calls.
- src/today.stet has Today's queries, and src/plan.stet makes her plan. src/visit.stet says which moves are ready, and src/advice.stet what she's told about a favorite. src/outlook.stet makes a move as the page gets it.
- src/setups.stet has the rules of setups, src/names.stet checks a name, and src/name_order.stet puts names in order.
- Each claim is at the top of its function. src/facts.stet, src/plan_facts.stet and src/chains.stet define the words that they use, and src/proofs/ has the lemmas. src/own_row.stet keeps ticks private, and src/privacy.stet proves it.
- site/src/app.stet lists the screens. site/src/pick_by_name.stet says what Enter does in a field that picks by name, and site/src/search.stet what a search finds. site/style.css has the general styles, and a screen's own are beside its file. share/ has what both the page and the server use, such as the list of equipment.
- Each .tests file in src/ is named for its module or its feature, and most open the real page. Their shared helpers are in src/crew.tests, whose `seasoned_member()` sets up a crew for screenshots in `stet eval src/main.stet`.
- src/plan.tests and src/crew_model.tests compare plans and the running server with plain models. src/readme.tests runs the example above, and test/boast.sh checks that the compiler refuses exports that would publish her ticks.

The page uses Stet's look, icons, avatars, tabs, menus, combobox, MultiSelect, dialog, toasts, relative times and data table. It leaves out four parts that might have fitted.
- It doesn't use sortable, since a move has at most three other setups, which stay in the order that they were added.
- It doesn't use tree_view, since a move can have several lead-ups, which a tree can't show.
- It doesn't use zoomable, since the map is full of boxes to tick, and keeps a readable size on a phone, where a wide one scrolls sideways.
- It uses MultiSelect only for a new move's lead-ups and the equipment of other setups. Each later link is saved or refused by itself, and a park's or a main setup's equipment is picked by its big picture.

## Putting it online
Stet's pages are experimental, and `stet doc KNOWN.pages` lists their known bugs.

For a hosting service, run `stet release --verify --target x86_64-linux-gnu` and then `stet deploy docker`, which adds a Dockerfile and out/backup. Ship everything in out/, and give it these settings. `stet doc DEPLOY BACKUPS` has the rest.
- HOST=0.0.0.0 serves other machines, and PORT is 8080 by default. HOSTS lists the names that people call it by, separated by commas, such as notes.example.com or a router's nas.lan or nas.fritz.box. The server refuses any other, apart from an address or a local name such as localhost.
- STET_BEHIND_PROXY=https says that a proxy in front of it handles TLS. With no proxy, as on a local network, set it to `none`. Passwords and cookies then travel unencrypted.
- DATA is the folder that it saves in, which has to be on a disk that lasts. After the first start, set DATA_THERE=1, so that it won't start empty if that disk is missing. Back it up with `out/backup --from FOLDER --to NEW_FOLDER`, and never with cp.
- ADMIN_EMAIL and ADMIN_PASSWORD add a head coach. Use an address that's yours, since its mail can reset the password. If no head coach can sign in, a new address adds another. Head coaches can demote or disable each other. A disabled head coach's invitations stay, with their roles, until they're withdrawn, so look for them under People.
- SMTP is the mail relay's HOST:PORT, and SMTP_LOGIN is user:password@HOST if it needs a login. MAIL_FROM is the sender's address, and SITE_URL is where a mail's links lead.
