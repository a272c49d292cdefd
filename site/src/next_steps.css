.offers:empty { display: none }
