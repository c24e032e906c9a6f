Π„Cίϊ¥€Ξ”ΤϋS‡
Jατ§Η¶»Q£
‰µ"ί¬©