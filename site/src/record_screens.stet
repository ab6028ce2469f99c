// A person's record for one year.
import ./layout { Shell }

view MyRecord() at "/" in Shell { <h1>"My record"</h1> }
