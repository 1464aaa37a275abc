# Herbarium Trust Exchange

A server that takes specimen corrections from other herbaria, under its curator's trust rankings.
