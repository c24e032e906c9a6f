ъ'╟е№J2втзъ]1C╪ИмslЛ╚°└╗Си	B