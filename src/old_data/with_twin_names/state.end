
1049327140 11179 17 2 4958
