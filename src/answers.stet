// What the person who has looked at the paper says about its boundaries.

// An answer is about the boundary before a page.
pub type Answer = split | join

// By the page's position in the scan.
pub type Answers = Map<Int, Answer>
