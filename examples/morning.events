// A new number, an old one, and an old one that looks like the start of a new one.
0s   ann lifts in island
1s   ann presses 523456 every 0.5s
10s  bo lifts in island
11s  bo presses 3456 every 0.5s
20s  cy lifts in island
21s  cy presses 5234 every 0.5s

// Di stops to look up the rest of a new number.
30s  di lifts in island
31s  di presses 5234 every 0.5s
38s  di presses 56 every 0.5s

// The cable fails while Ed's call is waiting.
40s  ed lifts in island
41s  ed presses 00442079460 every 0.3s
46s  cable is down

// A guest gives up on the front desk, and then takes an outside line.
50s  guest lifts in hotel
51s  guest presses 0
52s  guest hangs up
53s  guest lifts in hotel
54s  guest presses 8999 every 0.5s
