…e!0C-–À«8¯‚.œ¡ c¤lO‚˜æéìX@ed6bd3c2dcfb6f704354d93c1db58570102f530e63982db067b3437a09c8336cëœÑ>‚$ôaP(¢.œ¡ 9;òK/’Á19Î‘²L™;