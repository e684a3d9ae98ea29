.item-label { display: inline-flex; align-items: center; gap: 0.4rem }
