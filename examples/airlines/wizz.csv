destination,price
Amsterdam,148.99
Athens,73.99
Belgrade,61.99
Bilbao,166.99
Bologna,140.99
Bordeaux,165.99
Bratislava,88.99
Brussels,126.99
Bucharest,71.99
Budapest,83.99
Catania,132.99
Copenhagen,167.99
Dublin,121.99
Dubrovnik,172.99
Edinburgh,80.99
Faro,98.99
Gdansk,39.99
Geneva,215.99
Hamburg,88.99
Helsinki,148.99
Krakow,41.99
Lisbon,113.99
Ljubljana,156.99
Lyon,111.99
Malaga,62.99
Marrakesh,95.99
Milan,177.99
Munich,64.99
Nice,118.99
Oslo,118.99
Paris,143.99
Porto,49.99
Prague,96.99
Seville,182.99
Sofia,63.99
Stockholm,296.99
Tbilisi,149.99
Tirana,85.99
Venice,121.99
Warsaw,75.99
