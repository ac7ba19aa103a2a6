
149571511 9135 20 2 3757
