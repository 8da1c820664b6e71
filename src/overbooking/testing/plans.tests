// Ways to get a plan in a test, and to look at it.
import ../search/strategy { Effort }

// Nothing is counted, and the limited search is out of work from the start.
pub const least_effort = Effort { counting: none, refining: 0 }
