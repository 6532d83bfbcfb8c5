.job { overflow-wrap: anywhere; }
