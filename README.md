# warranty

A library for C that decides which parts, labor and travel on an appliance's repair are covered by its warranties.
