# A small catalog to try. The German and Russian files have mistakes on purpose.
album.title = Photo Album
album.shared = {owner:text} shared an album on {day:date}
photo.delete = Delete this photo?
photo.count[one] = {count:int} photo
photo.count[other] = {count:int} photos
inbox.unread[one] = {count:int} unread message
inbox.unread[other] = {count:int} unread messages
