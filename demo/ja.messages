album.title = フォトアルバム
album.shared = {owner:text}さんが{day:date}にアルバムを共有しました
photo.delete = この写真を削除しますか？
photo.count[other] = {count:int}枚の写真
inbox.unread[other] = {count:int}件の未読メッセージ
