Bluepeak Software
Bluepeak
Heron
Hale & Co
