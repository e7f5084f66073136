Northwind Foods
Northwind
Falcon
Hale & Co
