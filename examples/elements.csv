name,epoch,semi_major_axis_km,eccentricity,inclination,raan,arg_of_perigee,mean_anomaly
polar-1,2027-01-07T00:00:00Z,7178,0.001,98.6,0,0,0
polar-2,2027-01-07T00:00:00Z,7178,0.001,98.6,0,0,180
polar-3,2027-01-07T00:00:00Z,7178,0.001,98.6,90,0,90
polar-4,2027-01-07T00:00:00Z,7178,0.001,98.6,90,0,270
