// What moves the duck: the results that the class tossed for the first turns, and then a seed.
import ./games { LastResult }

pub data Tosses { given: List<LastResult> = [], seed: Int }
