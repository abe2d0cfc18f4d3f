# permitted

A Stet package that decides whether a stored record may be changed in the way that an update asks.
