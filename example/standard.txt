Hale & Co prepared this for [client] alone.
Our customary fee is 1.25% of transaction value, and our terms remain open for 30 days.
