Arrows  move (with Shift, leap)     , .  slide the stop along the route
Tab     go to the next stop         a x  add or remove a stop
/       find a corner or a street   b t  draw a footbridge or stairs
+ -     zoom                        e    erase a crossing that ends here
f       step-free view              m    mark or unmark a candidate
[ ]     shorter or longer limit     g    suggest the best next stop
v       color by time or height     u r  undo, or go back to today
c       compare with today          s o  save or open a proposal
w       count the walk to the bus, or both ways

●  within reach     ▲  gains the bus     1  stop        #  footbridge
○  out of reach     ▼  loses the bus     ◇  candidate   ░  ravine
≡  stairs           ×  stairs that the step-free view leaves out
◐  too far home: reaches the bus within the limit, but not home again

The shaded band is the bus route. The pink line is the walk from the
cursor to its stop. Times are minutes and seconds, from home to the bus.
Counting both ways adds the quickest walk home from any stop, drawn as +++
where it differs. A resident's time is then the slower of the two walks.
