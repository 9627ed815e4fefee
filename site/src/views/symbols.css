/* Upright, a tablet looks just like a phone. */
.sideways { rotate: -90deg }
