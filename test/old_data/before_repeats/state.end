
923394021 19136 11 2 4837
