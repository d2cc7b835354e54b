// All that the player has done with one oven.
import ./study { Study }

pub data Progress { study: Study = Study {} }
