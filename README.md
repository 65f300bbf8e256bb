# restate
A Stet package that expresses dated items in the terms of any chosen date.
