/* The entries in "Change park" and in the fields that pick by name, which Stet's widgets draw.
   Two names may differ only at their ends, so they wrap. */
[role=menuitemradio], [role=option] { padding-block: 0.3rem; line-height: 1.25; white-space: normal; overflow-wrap: anywhere }
