album.title = Фотоальбом
album.shared = {day:date}: новый альбом от {owner:text}
photo.delete = Удалить это фото?
photo.count[one] = {count:int} фотография
photo.count[few] = {count:int} фотографии
photo.count[many] = {count:int} фотографий
inbox.unread[one] = {count:int} непрочитанное сообщение
inbox.unread[many] = {count:int} непрочитанных сообщений
inbox.unread[other] = {count:int} непрочитанного сообщения
