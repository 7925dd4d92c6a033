# Old News Caravans

A slow trading game, served over HTTP as JSON. Prices follow local stocks, and news of them travels
only as fast as the caravans that carry it.
