
3351714573 21737 32 2 5419
