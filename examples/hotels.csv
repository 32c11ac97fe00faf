destination,price,as_of
Amsterdam,326.50,
Athens,195.00,
Barcelona,284.00,
Belgrade,126.00,
Bergen,327.00,
Berlin,287.50,
Bilbao,210.50,
Bologna,275.50,
Bordeaux,197.50,
Bratislava,124.00,
Brussels,198.00,
Bucharest,126.50,
Budapest,128.00,
Cairo,248.50,
Catania,239.00,
Copenhagen,467.00,
Dubai,430.00,
Dublin,244.00,
Dubrovnik,210.50,
Edinburgh,263.50,
Faro,277.50,
Florence,296.50,
Gdansk,107.50,
Geneva,353.00,
Hamburg,242.50,
Helsinki,295.50,
Istanbul,303.00,
Krakow,152.00,
Lisbon,301.00,
Ljubljana,222.50,
Lyon,203.50,
Madrid,227.00,
Malaga,207.50,
Marrakesh,222.00,
Milan,238.50,
Munich,193.50,
Naples,205.00,
Nice,217.00,
Oslo,411.00,
Palermo,306.50,
Paris,387.50,
Porto,108.50,
Prague,123.50,
Reykjavik,354.00,
Riga,146.00,
Rome,299.50,
Seville,236.00,
Sofia,141.50,
Split,198.00,
Stockholm,484.00,
Tallinn,133.00,
Tbilisi,285.50,
Tirana,135.00,
Valencia,302.50,
Valletta,303.50,
Venice,484.00,
Vienna,267.50,
Vilnius,132.00,
Warsaw,149.50,
Zurich,488.50,
Gdansk,,10s
Porto,79.00,10s
