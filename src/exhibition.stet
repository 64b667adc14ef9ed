// A planned exhibition.
import ./floor { Floor }

pub data Exhibition { title: Text, floor: Floor }
