destination,price
Amsterdam,154.99
Athens,84.99
Barcelona,177.99
Belgrade,46.99
Bergen,142.99
Berlin,178.99
Bilbao,162.99
Bologna,141.99
Bordeaux,172.99
Bratislava,73.99
Brussels,123.99
Bucharest,85.99
Budapest,87.99
Cairo,168.99
Catania,138.99
Copenhagen,168.99
Dubai,117.99
Dublin,130.99
Dubrovnik,186.99
Edinburgh,90.99
Faro,109.99
Florence,133.99
Gdansk,36.99
Geneva,229.99
Hamburg,87.99
Helsinki,150.99
Istanbul,154.99
Krakow,50.99
Lisbon,115.99
Ljubljana,164.99
Lyon,119.99
Madrid,182.99
Malaga,71.99
Marrakesh,109.99
Milan,184.99
Munich,73.99
Naples,147.99
Nice,125.99
Oslo,132.99
Palermo,115.99
Paris,155.99
Porto,58.99
Prague,83.99
Reykjavik,158.99
Riga,47.99
Rome,72.99
Seville,185.99
Sofia,72.99
Split,125.99
Stockholm,281.99
Tallinn,53.99
Tbilisi,143.99
Tirana,72.99
Valencia,177.99
Valletta,183.99
Venice,116.99
Vienna,183.99
Vilnius,43.99
Warsaw,78.99
Zurich,108.99
