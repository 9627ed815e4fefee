/* Upright, a tablet looks just like a phone. Turning it lifts it above a strip's sheet, which has to
   go on getting the pointer. */
.sideways { rotate: -90deg; pointer-events: none }
