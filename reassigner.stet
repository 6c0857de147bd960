// Chooses platforms for late trains, and tells station staff what to announce.
