destination,price
Amsterdam,38.00
Athens,23.40
Barcelona,32.60
Belgrade,10.10
Bergen,30.50
Berlin,33.60
Bilbao,21.00
Bologna,34.80
Bordeaux,28.50
Bratislava,8.80
Brussels,36.80
Bucharest,10.40
Budapest,17.80
Cairo,23.70
Catania,17.30
Copenhagen,23.40
Dubai,33.20
Dublin,21.90
Dubrovnik,23.60
Edinburgh,20.20
Faro,21.30
Florence,15.80
Gdansk,16.30
Geneva,35.30
Hamburg,14.30
Helsinki,37.40
Istanbul,13.70
Krakow,16.40
Lisbon,28.90
Ljubljana,18.00
Lyon,22.90
Madrid,13.40
Malaga,33.00
Marrakesh,15.70
Milan,18.50
Munich,17.50
Naples,14.20
Nice,38.40
Oslo,53.60
Palermo,25.30
Paris,23.10
Porto,17.80
Prague,7.00
Reykjavik,30.20
Riga,8.40
Rome,27.50
Seville,36.00
Sofia,16.00
Split,18.50
Stockholm,59.90
Tallinn,16.70
Tbilisi,26.60
Tirana,10.00
Valencia,15.10
Valletta,30.10
Vienna,14.70
Vilnius,13.80
Warsaw,9.40
Zurich,22.10
