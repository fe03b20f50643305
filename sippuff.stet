// Turns a mouth tube's pressure samples into game button presses. The caller keeps the sensor, the
// clock and the virtual controller.
pub module
