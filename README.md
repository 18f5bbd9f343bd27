# Stray bag routing

A UDP server that answers a baggage scanner with the earliest chain of flights that can get a stray suitcase to its owner.
