// Whether an officer has agreed to a planting, just as it now stands.
import ./words { Reason }

pub type Approval = awaiting | approved | returned(Reason)
