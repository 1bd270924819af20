ann lifts in island at 0s and dials 523456
    2.5s  waits 0.5s until the next key: [2-5]XXX (plan:15) has the rival 52[2-5]XXX (plan:12)
    3.5s  523456 matches 52[2-5]XXX (plan:12)
    3.5s  committed: sent 523456 on town

bo lifts in island at 10s and dials 3456
   12.5s  3456 matches [2-5]XXX (plan:15)
   12.5s  hears "This number now begins with 52"
   12.5s  rewritten to 523456
   12.5s  goes to island with 523456
   12.5s  523456 matches 52[2-5]XXX (plan:12)
   12.5s  committed: sent 523456 on town

cy lifts in island at 20s and dials 5234
   22.5s  waits 4s until the timer expires: [2-5]XXX (plan:15) has the rival 52[2-5]XXX (plan:12)
   26.5s  5234 matches [2-5]XXX (plan:15)
   26.5s  hears "This number now begins with 52"
   26.5s  rewritten to 525234
   26.5s  goes to island with 525234
   26.5s  525234 matches 52[2-5]XXX (plan:12)
   26.5s  committed: sent 525234 on town

di lifts in island at 30s and dials 523456
   32.5s  waits 4s until the timer expires: [2-5]XXX (plan:15) has the rival 52[2-5]XXX (plan:12)
   36.5s  5234 matches [2-5]XXX (plan:15)
   36.5s  hears "This number now begins with 52"
   36.5s  rewritten to 525234
   36.5s  goes to island with 525234
   36.5s  525234 matches 52[2-5]XXX (plan:12)
   36.5s  committed: sent 525234 on town
          too late to count: 56

ed lifts in island at 40s and dials 00442079460
     44s  waits 4s until the timer expires: 00ZXXXXX+ (plan:22) has the rival 00ZXXXXX+ (plan:22)
     48s  00442079460 matches 00ZXXXXX+ (plan:22)
     48s  can't send 011442079460 on cable, which is down
     48s  committed: sent 000442079460 on satellite

guest lifts in hotel at 50s and dials 0
     51s  waits 1s until hanging up: 0 (plan:31) has the rival 00ZXXXXX+ (plan:22)
     52s  hangs up before the call is committed

guest lifts in hotel at 53s and dials 8999
     54s  8 matches 8 (plan:33)
     54s  rewritten to nothing
     54s  goes to island with nothing
   55.5s  999 matches 999 (plan:11)
   55.5s  committed: sent 999 on emergency

7 calls, 6 connected, 3 needless pauses

Needless pauses
caller  lifted  dialled      pause        matched              rivals
cy      20s     5234         4s           [2-5]XXX (plan:15)   52[2-5]XXX (plan:12)
ed      40s     00442079460  4s           00ZXXXXX+ (plan:22)  00ZXXXXX+ (plan:22)
guest   50s     0            1s, gave up  0 (plan:31)          00ZXXXXX+ (plan:22)

Cut off while still dialling
caller  lifted  dialled  sent    too late
di      30s     523456   525234  56
