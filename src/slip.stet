// A manuscript's routing slip.
import time { Date }
import ../share/typed { CoAuthors, Title }

pub data Details { title: Title, author_ids: List<Text>, co_authors: CoAuthors = "" }

pub data Slip { details: Details, submitted_on: Date }
