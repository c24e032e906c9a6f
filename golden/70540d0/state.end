
1227413242 49661 57 2 4095
