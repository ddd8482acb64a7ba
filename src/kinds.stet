// The kinds of entry that the ledger has. A correction says which kind its ids are.
import json { Json }
import sql { Row }

pub type Kind = grant | withdrawal | message | wording
pub Kind is Json
pub Kind is Row
