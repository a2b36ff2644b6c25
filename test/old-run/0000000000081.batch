…e!0C-–ΐ«8―ΰ‚ζιμX@ed6bd3c2dcfb6f704354d93c1db58570102f530e63982db067b3437a09c8336c–θF‚$τaRPΆ.΅ KΦPKDQ$UΒgΗ='1