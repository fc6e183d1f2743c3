name,latitude,longitude,min_elevation
Svalbard,78.23,15.39,5
Fairbanks,64.86,-147.85,10
