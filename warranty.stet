// Decides who pays for each line of an appliance's repair.
