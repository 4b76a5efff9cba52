album.title = Fotoalbum
album.shared = {owner:text} hat am {day:text} ein Album geteilt
photo.delete = Dieses Foto löschen?
photo.count[one] = {count:int} Foto
photo.count[other] = {count:int} Fotos
inbox.unread[one] = {count:int} ungelesene Nachricht
inbox.unread[other] = {count:int} ungelesene Nachrichten
