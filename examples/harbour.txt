The tide goes out and leaves the harbour bare,
a tray of type tipped over in the mud.
We walk along the wall to take the air,
and watch the weed lie waiting for the flood.

Your father set these very words by hand,
each letter lifted backwards from its case.
He knew how far a comma ought to stand,
and gave to every silence its own space.

Today I found his apron on the nail,
still heavy with a pocketful of lead.
The boats lean over, each without a sail,
like lines he had composed but never read.

Away beyond the bar the water turns.
It lays the whole page down again, and learns.
