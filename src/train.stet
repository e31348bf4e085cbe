import ./braking { Table }
import ./units { Length }

// The leading train and the following one are alike.
pub data Train { length: Length, braking: Table }
