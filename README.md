# Station Platform Reassigner

A library for a C++ training simulator. It chooses platforms for late trains, and tells station staff what to announce.
