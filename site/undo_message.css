/* Room for the Undo message. Stet's widgets draw it, so these rules aren't for one file's views. */

/* Each screen ends with room for the tallest toast, so all of it scrolls clear of Undo. The room is
   always there, or the page would jump under her finger as a toast went. */
:root { --tallest-toast: 7.5rem }
.toast { max-height: var(--tallest-toast); align-items: safe center; overflow-y: auto; overflow-wrap: anywhere }
.shell > main { padding-bottom: calc(var(--tallest-toast) + 1.5rem) }

/* A question can't be scrolled, so on a phone that's held sideways it goes above the toast. */
@media (max-height: 36rem) {
  dialog.confirm { margin-top: 0.25rem }
}

/* At these widths the look puts the bar at the bottom, where it's 3.5rem high. */
@media (max-width: 48rem) {
  .toasts { --toasts-inset: auto 1rem calc(4.5rem + env(safe-area-inset-bottom)) auto }
}
