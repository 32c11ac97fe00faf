destination,price
Amsterdam,142.99
Barcelona,164.99
Belgrade,43.99
Bergen,136.99
Bologna,143.99
Bordeaux,181.99
Bratislava,61.99
Brussels,138.99
Copenhagen,162.99
Dubai,129.99
Faro,113.99
Florence,130.99
Gdansk,26.99
Geneva,222.99
Hamburg,101.99
Lisbon,109.99
Ljubljana,177.99
Lyon,128.99
Madrid,180.99
Malaga,65.99
Marrakesh,99.99
Milan,177.99
Naples,133.99
Nice,118.99
Oslo,137.99
Palermo,110.99
Paris,161.99
Porto,56.99
Riga,37.99
Rome,80.99
Seville,190.99
Sofia,85.99
Split,136.99
Stockholm,273.99
Tallinn,56.99
Tirana,67.99
Valletta,168.99
Venice,123.99
Vienna,198.99
